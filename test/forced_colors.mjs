#!/usr/bin/env node
// With the browser's forced colors on, the page still shows where you are.
import { withPage } from "./support/chromium.mjs";

function expect(isSo, complaint) {
  if (isSo) return;
  console.error(complaint);
  process.exitCode = 1;
}

// Whether the picture changes while an element's attribute has another value.
async function changes(page, selector, name, value, box) {
  const set = (text) => page.run((selector, name, text) => {
    window.tried ??= document.querySelector(selector);
    const was = tried.getAttribute(name);
    text === null ? tried.removeAttribute(name) : tried.setAttribute(name, text);
    return was;
  }, selector, name, text);

  const before = await page.picture(box);
  const was = await set(value);
  const after = await page.picture(box);
  await set(was);
  await page.run(() => { delete window.tried; });
  return before !== after;
}

async function checkTheBill(page) {
  await page.type("[aria-label=Timeline]", "9");
  await page.forceColors(true);
  const line = ".listing > :nth-child(9)";
  expect(await changes(page, line, "aria-current", null), "Line 9 doesn't stand out.");

  const slot = ".known-list [aria-label='0: 15']";
  const plain = await page.run(() => document.querySelector("[aria-label='1: 40']").className);
  expect(await changes(page, slot, "class", plain), "Slot 0 looks like slot 1.");

  for (const number of [1, 2, 3]) {
    const bar = `.bar:nth-child(${number})`;
    const { left, right, top, height } =
      await page.run((it) => document.querySelector(it).getBoundingClientRect().toJSON(), bar);
    for (const [edge, x] of [["begins", left - 1], ["ends", right - 3]]) {
      const box = { x, y: top + 3, width: 4, height: height - 6 };
      const isDrawn = await changes(page, bar, "style", "display: none", box);
      expect(isDrawn, `Bar ${number} hides where it ${edge}.`);
    }
  }
}

// These only add color to what's already said in words.
const decorations = /^(token-.*|hue-.*|shade-.*|badge|note|small|primary|ghost|plain)$/;

// Lists the classes and ARIA states on the page, once for each kind of element that has them.
function findMarks() {
  const marks = new Map();
  for (const [index, element] of document.querySelectorAll("main *, footer *").entries()) {
    element.dataset.index = index;
    const classes = [...element.classList];
    const kind = [element.localName, ...classes].join(".");
    const selector = `[data-index='${index}']`;
    for (const mark of classes) {
      const without = classes.filter((other) => other !== mark).join(" ");
      marks.set(`${mark}, on ${kind}`, { mark, selector, name: "class", without });
    }

    for (const name of ["aria-current", "aria-pressed"]) {
      if ((element.getAttribute(name) ?? "false") === "false") continue;
      marks.set(`${name}, on ${kind}`, { mark: name, selector, name, without: null });
    }
  }

  return [...marks];
}

// Whatever makes a difference in ordinary colors has to make one in forced colors.
async function checkEveryMark(page, seen) {
  for (const [title, { mark, selector, name, without }] of await page.run(findMarks)) {
    if (seen.has(title) || decorations.test(mark)) continue;
    seen.add(title);
    await page.forceColors(true);
    if (await changes(page, selector, name, without)) continue;
    await page.forceColors(false);
    expect(!await changes(page, selector, name, without), `Only color shows ${title}.`);
  }
}

await withPage(async (page) => {
  await checkTheBill(page);

  const seen = new Set();
  await page.click("#gutter-9");
  await checkEveryMark(page, seen);

  // This has a followed value, and a trail.
  await page.click(".formula .chip");
  await checkEveryMark(page, seen);

  // This has a dimmed line and a condition, and stops with a problem.
  await page.click("[aria-label=Program] header button");
  await page.type("textarea", "x = 0\nif x > 0\n  x = 1\nend\nprint(x)\nx = 1 / x");
  await page.click(".editor .primary");
  await page.click("#gutter-2");
  await page.type("#breakpoint-2 input", "x > 0");
  await checkEveryMark(page, seen);
});

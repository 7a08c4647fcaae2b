#!/usr/bin/env node
// With the browser's forced colors on, the page still shows where you are.
import { withPage } from "./support/chromium.mjs";

function expect(isSo, complaint) {
  if (isSo) return;
  console.error(complaint);
  process.exitCode = 1;
}

// Whether the picture changes while an element's attribute has another value.
async function changes(page, selector, name, value, box) {
  const set = (text) => page.run((selector, name, text) => {
    window.tried ??= document.querySelector(selector);
    const was = tried.getAttribute(name);
    text === null ? tried.removeAttribute(name) : tried.setAttribute(name, text);
    return was;
  }, selector, name, text);

  const before = await page.picture(box);
  const was = await set(value);
  const after = await page.picture(box);
  await set(was);
  await page.run(() => { delete window.tried; });
  return before !== after;
}

async function goToStep9OfTheBill(page) {
  await page.visit("/#bill");
  await page.run(() => {
    const slider = document.querySelector("[aria-label=Timeline]");
    slider.value = 9;
    slider.dispatchEvent(new Event("input", { bubbles: true }));
  });
}

async function checkTheBill(page) {
  await goToStep9OfTheBill(page);
  await page.forceColors(true);
  const line = ".listing > :nth-child(9)";
  expect(await changes(page, line, "aria-current", null), "Line 9 doesn't stand out.");

  const slot = ".known-list [aria-label='0: 15']";
  const plain = await page.run(() => document.querySelector("[aria-label='1: 40']").className);
  expect(await changes(page, slot, "class", plain), "Slot 0 looks like slot 1.");

  for (const number of [1, 2, 3]) {
    const bar = `.bar:nth-child(${number})`;
    const { left, right, top, height } =
      await page.run((it) => document.querySelector(it).getBoundingClientRect().toJSON(), bar);
    for (const [edge, x] of [["begins", left - 1], ["ends", right - 3]]) {
      const box = { x, y: top + 3, width: 4, height: height - 6 };
      const isDrawn = await changes(page, bar, "hidden", "", box);
      expect(isDrawn, `Bar ${number} hides where it ${edge}.`);
    }
  }
}

await withPage(checkTheBill);

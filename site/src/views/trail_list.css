/* It scrolls apart from the working, and always has room for a row of two lines. */
.trail { flex: 1 1 92px; display: flex; flex-direction: column; min-height: 76px }
.chains { overflow: auto; padding: 0 14px 6px; scroll-padding: 2px }

header { display: flex; align-items: center; justify-content: space-between; padding: 0 14px }

ol { margin: 0 0 0 5px; padding: 0; border-left: 2px solid var(--followed); list-style: none }
ol + ol { margin-top: 14px }
li { margin: 0 }

li button { position: relative; display: flex; flex-wrap: wrap; align-items: baseline; justify-content: space-between; gap: 0 12px; width: 100%; min-height: 0; padding: 3px 8px 3px 14px; border-radius: 0 6px 6px 0; overflow-wrap: anywhere; cursor: pointer }
li button:hover { background: var(--secondary) }
li button::before { content: ""; position: absolute; top: 8px; left: -6px; box-sizing: border-box; width: 10px; height: 10px; border: 2px solid var(--followed); border-radius: 50%; background: var(--background) }

li button[aria-current="true"] { background: var(--followed-soft); color: var(--followed) }
li button[aria-current="true"]::before { background: var(--followed) }

/* A row that's too long takes a second line. A test, a call or a line of output is then clipped. */
.value { min-width: 0; font: 13px/20px var(--mono) }
.value:has(.clipped) { display: flex; white-space: pre }
.place { flex: auto; display: flex; justify-content: end; gap: 12px; min-width: 0; white-space: nowrap }
.clipped, small { overflow: hidden; text-overflow: ellipsis }
small, .when { color: var(--muted-foreground); font-size: 12px }
.when { white-space: nowrap }

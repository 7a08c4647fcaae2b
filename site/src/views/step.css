#step { overflow: auto; outline: none }
#step > header small { max-height: 32px; overflow: hidden; line-height: 16px; overflow-wrap: anywhere }

/* It takes all the room that it needs, and the panel scrolls if too little is left for the trail. */
.step { flex: none; display: flex; flex-direction: column; gap: 10px }
#top-of-workings { position: absolute; top: 0; height: 1px }

p, h3 { margin: 0 }
code { padding: 0; border: 0; background: none; font-size: 0.95em; font-weight: 600; overflow-wrap: anywhere }

.lead { font-size: 16px }

/* It keeps to one line, so that the workings under it stay in sight. */
.heading { flex: none; overflow: hidden; text-overflow: ellipsis; white-space: nowrap }

.working { display: grid; gap: 10px; padding: 12px 14px; border: 1px solid var(--border); border-radius: 12px; background: var(--card) }
.working h3 { font-size: 16px; font-weight: 400 }
.working.followed { border-color: var(--followed); box-shadow: 0 0 0 3px var(--followed-soft); margin-top: 2px }

.result { padding: 2px 8px; border-radius: 7px; background: var(--now-soft); color: var(--now); font-family: var(--mono) }
.followed .result { background: var(--followed-soft); color: var(--followed) }

.formula { display: flex; flex-wrap: wrap; align-items: center; row-gap: 6px; font: 17px var(--mono); white-space: pre }
.formula :global(.chip) { padding: 3px 12px; font-size: 17px }

.readings { display: flex; flex-wrap: wrap; align-items: center; gap: 6px }

.problem { border-color: var(--destructive); background: var(--destructive-soft) }
.problem h3 { color: var(--destructive); font-weight: 600 }

samp { font: 14px/1.6 var(--mono); white-space: pre-wrap }

/* A short pane has to hold the working, the reason and the trail. The trail's row gives the heading. */
@media (min-width: 960px) and (max-height: 720px) {
  #step > header { min-height: 28px; padding-block: 0 }
  .step { padding-bottom: 4px }
  .heading:has(+ .working) { display: none }
  .working { gap: 4px; padding: 4px 12px }
  .formula :global(.chip) { padding-block: 0 }
}

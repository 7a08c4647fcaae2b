.lists { display: flex; flex-wrap: wrap; align-content: start; align-items: start; gap: 12px 26px }

.known-list header { display: flex; align-items: center; gap: 8px; margin-bottom: 5px }

h3 { margin: 0; font: 13px var(--mono) }
h3.note { font-family: inherit }

ol { display: flex; flex-wrap: wrap; align-items: start; gap: 4px 2px; margin: 0; padding: 0; list-style: none }

.more { align-self: center; margin: 0 4px }
.length { margin: 0 0 0 4px; --input: var(--border); --card: transparent }

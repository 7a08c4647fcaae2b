.editor { display: grid; grid-template: minmax(0, 1fr) / minmax(0, 1fr) minmax(0, 560px); height: 100%; --code-min-height: 340px }
.editor > section { border-right: 1px solid var(--border) }
header { flex-wrap: wrap }

.verdict { margin: 0; padding: 10px 14px; background: var(--success-soft); color: var(--success) }
.verdict.wrong { background: var(--destructive-soft); color: var(--destructive) }

@media (max-width: 959px) {
  .editor { display: block; height: auto }
  .verdict { position: sticky; bottom: 0 }
}

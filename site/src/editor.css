.editor { width: min(36rem, 100% - 1.5rem) }
#list-format { color: var(--muted-foreground) }
textarea { min-height: 12rem; max-height: 45dvh; line-height: 1.6 }
.reading { display: flex; flex-wrap: wrap; align-items: center; gap: 0.35rem 0.5rem; min-height: 1.75rem }
.reading p { margin: 0 }
.club { padding: 0.15rem 0.6rem; border-radius: 0.45rem; background: var(--club-tag); color: var(--club-ink); font-weight: 600 }
.other-lists { display: flex; flex-wrap: wrap; gap: 0.5rem }
.other-lists:empty { display: none }

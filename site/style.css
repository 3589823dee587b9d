@import "stet/look";

@palette { color: #c2410c; gray: warm; buttons: ink }

:root {
  --radius: 10px;
  --font-size: 14px;
  --pass: #17a865;
  --fail: #f0293e;
  --tape: #ffd43b;
  --page: #f4f0ea;
  --panel: #fff;
  --bezel: #1c1917;
}

@media screen and (prefers-color-scheme: dark) {
  :root { --page: #161311; --panel: #221e1b; --bezel: #57504a }
}

html, body { background: var(--page) }
html { scrollbar-gutter: stable }

.tone-jade { --tone: #2f9068 }
.tone-crimson { --tone: #bd2b36 }
.tone-amber { --tone: #e29420; --on-tone: #3a2400 }
.tone-indigo { --tone: #3d51a3 }
.tone-rose { --tone: #dd6f93; --on-tone: #3d0a1c }
.tone-teal { --tone: #1b8d9e }
.tone-plum { --tone: #7f4296 }
.tone-slate { --tone: #566070 }
.tone-wood { --tone: #c79e6b; --on-tone: #43290b }

.app { max-width: 1680px; margin-inline: auto; padding: 0 20px 24px }
.app > main { padding: 0; max-width: none }
.app [role=tabpanel] { margin: 0; padding: 0 }

.top-bar { display: flex; flex-wrap: wrap; align-items: center; gap: 8px 28px; padding-block: 10px }
.top-bar .tools { --gap: 2px }
.app > .alert { margin: 0 0 12px }
.top-bar hgroup { gap: 0; margin: 0 }
.top-bar hgroup p { margin: 0; font-size: 0.86rem; line-height: 1.2 }
.top-bar h1 { margin: 0; font-size: 1.15rem; letter-spacing: -0.01em }

.panel { padding: 14px; border: 1px solid var(--border); border-radius: 14px; background: var(--panel) }
.panel h2 { margin: 0; font-size: 1.02rem }

.hint { margin: 0; color: var(--muted-foreground); text-align: center }

.workbench { display: grid; grid-template-columns: 16rem minmax(0, 1fr) minmax(0, 1.08fr); gap: 12px; align-items: start }
.column { display: grid; grid-template-columns: minmax(0, 1fr); gap: 12px }

@media (max-width: 1000px) {
  .app { padding-inline: 10px }
  .workbench { grid-template-columns: minmax(0, 1fr) }
  /* What changes height during a drag goes below the table, so that the table stays still. */
  .column { display: contents }
  .shelf, .rig { order: 1 }
  .changeover { order: 2 }
}

@media (max-width: 560px) {
  .top-bar { gap: 4px 0 }
  .top-bar hgroup { width: 100% }
  .top-bar .tools { --gap: 0px }
  .top-bar .tools button { width: 30px; min-width: 0; padding-inline: 0 }
}

@media print {
  html, body { background: none; color-scheme: light; scrollbar-gutter: auto }
  .app { padding: 0 }
  .top-bar, .app > .alert { display: none }
}

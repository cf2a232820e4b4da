.example { display: flex; flex-wrap: wrap; align-items: center; gap: .5rem; padding: .45rem .5rem .45rem 1rem }
.example p { flex: 1 1 18rem; margin: 0; font-size: .88rem }

.steps { display: grid; grid-template-columns: repeat(auto-fit, minmax(15rem, 1fr)); gap: 1rem; margin: 0; padding: 0 }
.steps li { display: grid; gap: .6rem; align-content: start; justify-items: start; margin: 0; padding: 1.4rem; counter-increment: step }
.steps li::before { content: counter(step); font: 700 2.2rem / 1 var(--font-heading); color: var(--primary-text) }
.steps p { margin: 0; color: var(--muted-foreground) }

.register { max-width: 76rem; margin: 1.25rem auto 0; padding: 1.1rem 1.5rem; border: 1px solid var(--rule); border-radius: var(--radius); background: var(--background) }
header { display: flex; flex-wrap: wrap; align-items: center; justify-content: space-between; gap: .5rem 1rem; margin-bottom: .9rem }
h2 { margin: 0; font: 600 1.6rem var(--font-heading) }
.link { width: max-content; max-width: 14rem }
.marks { white-space: normal }
.marks > span { white-space: nowrap }

@media (max-width: 760px) {
  .register { padding-inline: .9rem }
}

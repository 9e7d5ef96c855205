.fields { display: grid; grid-template-columns: 1fr 1fr; align-items: start; gap: 1rem 1.5rem }
.whole-row { grid-column: 1 / -1 }
label[for] { margin-bottom: 0.4rem }
.fields :global(input:not([type=checkbox])) { width: 100% }
.teacher { --gap: 0.6rem; overflow-wrap: anywhere }
@media (max-width: 36rem) {
  .fields { grid-template-columns: minmax(0, 1fr) }
}
.known > p { margin: 0 }
.known { border-color: var(--warning-mark) }

.print-bar, .group { display: flex; flex-wrap: wrap; justify-content: center; align-items: center; }
.print-bar { gap: 0.8rem 2.5rem; width: 100%; }
.group { gap: 0.6rem; }
.longest, .choice { padding: 0.4rem 0.9rem; border-radius: var(--radius); background: var(--paper); }
.longest { width: 14rem; }
.print-bar select { width: auto; background-color: #fff; }

@media print {
  .print-bar { display: none; }
}

header { display: flex; align-items: center; justify-content: space-between; gap: 0.75rem }
h2, p { margin: 0; max-width: none }
.spread { align-items: stretch }
.judgement h2 { font-size: 2.4rem; line-height: 1 }
.sessions { padding-block: 0.25rem }

@media (max-width: 56rem) {
  .judgement { order: -1 }
}

.period {
  display: grid;
  grid-template-columns: auto 1fr 1fr auto 1fr 1fr auto;
  align-items: center;
  gap: 0.375rem;
}

select { width: 100%; min-width: 0 }

@media (width < 40rem) {
  .period { grid-template-columns: auto 1fr 1fr auto }
  .period button { grid-area: 1 / 4 / 3 }
}

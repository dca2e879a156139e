.period { display: flex; align-items: center; gap: 0.375rem }
select { flex: 1; width: auto; min-width: 0 }

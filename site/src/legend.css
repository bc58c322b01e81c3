.legend {
  display: grid;
  grid-template-columns: 1fr 1fr;
  gap: 0.4rem 0.5rem;
  margin: 0;
  padding: 0;
  font-size: 0.8125rem;
  line-height: 1.15rem;
  list-style: none;
}

li { display: flex; gap: 0.5rem; margin: 0 }
i { margin-top: 0.15rem }
strong { font-weight: 600 }
p { margin: 0; color: var(--mist) }
span { white-space: nowrap }
.helps { color: var(--lamp) }
.spoils { color: var(--ember) }

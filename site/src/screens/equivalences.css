.switches { margin: 0; padding: 0; list-style: none }

.switches li {
  display: grid;
  grid-template-columns: minmax(0, 1fr) auto 1.75rem;
  align-items: center;
  gap: 0.4rem;
  min-height: 2.2rem;
  margin: 0;
}

.switches button { grid-column: 3 }

.add-letters { display: grid; grid-template-columns: minmax(0, 1fr) auto; align-items: end; gap: 0.5rem }
.add-letters button { align-self: end }
label[for] { margin-bottom: 0.4rem }

h2 { outline: none }
ol { display: grid; gap: 0.5rem; margin: 0; padding-inline-start: 1.25rem }

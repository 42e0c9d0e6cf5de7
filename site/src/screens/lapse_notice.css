.lapses .stack { --gap: 0.5rem; min-width: 0; overflow-wrap: anywhere }
.lapses ul, .lapses li { margin: 0 }

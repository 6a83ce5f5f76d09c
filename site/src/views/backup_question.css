.stack { --gap: 0.5rem }
.stack > *, li { margin: 0 }
li { overflow-wrap: anywhere }

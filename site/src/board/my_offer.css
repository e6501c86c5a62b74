.offer { --gap: .75rem }
h3 { font-size: 1rem }
.left-out { --gap: .375rem }

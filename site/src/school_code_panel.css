.school-code { display: flex; flex-wrap: wrap; align-items: center; gap: .75rem 1rem }
.school-code p { flex: 1 1 16rem; max-width: none; margin: 0 }
.school-code code { font-size: 1.25rem; font-weight: 600; letter-spacing: .1em; user-select: all }

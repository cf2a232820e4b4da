.lost-marks { display: block; margin: 0 }
p { margin: 0 }
ul { max-height: 9.5rem; margin: .4rem 0 0; padding: 0; overflow-y: auto; list-style: none }
li { display: flex; align-items: center; gap: .75rem; margin: 0; padding: .15rem 0 }
span { white-space: pre-wrap; overflow-wrap: anywhere }
button { flex: none }

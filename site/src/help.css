h2 { outline: none }
ol { display: grid; gap: 8px; margin: 0; padding-left: 20px }
button { align-self: end; justify-self: end }

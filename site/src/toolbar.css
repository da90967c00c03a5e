.toolbar { display: flex; justify-content: space-between }
button { flex: 1; padding-inline: 0.3rem }

.shift { max-width: 40rem }

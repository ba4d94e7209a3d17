.shift { max-width: 40rem }
q { display: block; font-style: italic }

q { display: block; font-style: italic }

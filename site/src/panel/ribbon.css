.ribbon { display: flex; align-items: center; height: 18px; }
span { flex: none; height: 8px; }
span:focus-visible { position: relative; outline: 2px solid white; outline-offset: 2px; }

/* Time alone differs in shape as well as in color. */
.alone { height: 100%; background-image: repeating-linear-gradient(135deg, #0000 0 3px, #0005 3px 5px); }

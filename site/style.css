@import "stet/look";

@palette { color: #f0b64a }

canvas { position: fixed; inset: 0; width: 100%; height: 100% }
button { position: relative }

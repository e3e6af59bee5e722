@import "stet/look";

@palette { color: #f2a444; gray: warm }

main { position: fixed; inset: 0; overflow: hidden }
canvas { display: block; width: 100%; height: 100% }

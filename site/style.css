@import "stet/look";

@palette { color: #e0a23c; gray: warm }

body { margin: 0; overflow: hidden; background: #2a2119 }

main { position: fixed; inset: 0 }

.stage { position: absolute; inset: 0; width: 100%; height: 100% }

@import "stet/look";
@import "./inks.css";

@palette { color: #b5402a; gray: warm }

body { background: var(--paper); color: var(--black) }

.print { display: block; width: 100% }

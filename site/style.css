@import "stet/look";

/* The frame is nearly colorless, so that the inks stand out. */
@palette { color: #3b5bdb; gray: cool; buttons: ink }

:root {
  --font-size: 14px;
  --spacing: 3.6px;
  --mono: ui-monospace, "SF Mono", "Cascadia Mono", "Liberation Mono", monospace;
}

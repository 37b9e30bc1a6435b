@import "stet/look";

@palette { color: #0b8577; gray: warm; buttons: ink }

:root {
  --radius: 10px;
  --paper: light-dark(#f6f3ed, #141312);
}

body { background: var(--paper); font-variant-numeric: tabular-nums }

/* Each car has a color, for its marks and for its words. Gray stands for neither car. */
.paint-orange { --paint: light-dark(#e2711d, #f08c3e); --paint-text: light-dark(#ad4a05, #f7a868) }
.paint-teal { --paint: light-dark(#0b8f80, #2cbfad); --paint-text: light-dark(#066e63, #5fd6c7) }
.paint-gray { --paint: light-dark(#9b968d, #77736c); --paint-text: var(--foreground) }

h2 { font-size: 1.2rem; letter-spacing: -0.01em }
.card { padding: clamp(1rem, 2.4vw, 1.5rem); min-width: 0 }

.readout { display: flex; flex-wrap: wrap; column-gap: 1rem }

/* On a narrow screen, this keeps the control that has the focus clear of the running verdict. */
@media (width < 60rem) {
  html { scroll-padding-bottom: 7rem }
}

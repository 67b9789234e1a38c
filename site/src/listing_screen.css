.listing { display: grid; grid-template-columns: minmax(0, 1fr); align-items: start; gap: 1.25rem 2.5rem }
.alert { overflow-wrap: anywhere }
.asking { align-items: baseline }
.asking strong { font-size: 1.75rem; line-height: 1 }
.description { white-space: pre-line; font-size: 1.0625rem }
.about .badge { white-space: normal; text-decoration: none }

@media (width >= 52rem) {
  .listing { grid-template: "pictures terms" auto "about terms" 1fr / minmax(0, 5fr) minmax(0, 4fr) }
  .pictures { grid-area: pictures }
  .terms { grid-area: terms }
  .about { grid-area: about }
}

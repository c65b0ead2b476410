/* The sewing sheet */
.sheet-screen .thumbnail { --tallest: 27rem; --binding: 6px; height: 30rem }
.sheet-block { display: flex; gap: .75rem; align-items: center }
.sheet-block .block-art { flex: none; width: 2.5rem }

@media print {
  .shell > header, .screen-only, .sheet-screen .zoomable-buttons { display: none }
  .sheet-screen .thumbnail { background: none }
}

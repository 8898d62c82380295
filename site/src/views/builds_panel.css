/* Everything in the panel has a label, a plot and a figure, so that the plots line up. */
.builds { --tracks: 186px minmax(0, 1fr) 58px; }

@media (max-width: 760px) {
  .builds { --tracks: minmax(0, 1fr) 52px; }
}

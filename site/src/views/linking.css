.segmented button { width: 2.25rem; padding-inline: 0 }

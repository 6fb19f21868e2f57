.lead { display: block; color: var(--team); font-size: 13px }

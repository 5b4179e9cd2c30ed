/* In a card, the table gives a cell's own buttons negative margins, so two of them would overlap. */
.row-buttons { display: flex; gap: 8px; justify-content: end }

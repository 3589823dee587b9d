/* Only the width is set, so that the drawing fills the element and a pointer's place is exact. */
.board { display: block; width: min(100%, var(--ratio) * 520px); margin-inline: auto; outline: none; touch-action: none; user-select: none }
.gripping, .gripping :global(.piece) { cursor: grabbing }

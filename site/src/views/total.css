.total {
  position: relative;
  display: flex;
  justify-content: end;
  width: calc(100% - var(--square));
  min-height: 0;
  border-radius: 0;
  padding-left: var(--square);
  font-weight: 700;

  &:hover { background: var(--ruling) }

  &::after {
    content: "";
    position: absolute;
    inset: -1px 0 -4px;
    border-top: 1.5px solid;
    border-bottom: 4px double;
    pointer-events: none;
  }
}

form { display: grid; grid-template-columns: 1fr auto; align-items: end; gap: 0.5rem }
form button { align-self: end }
input { font-family: var(--font-figures) }
p { grid-column: 1 / -1; margin: 0; color: var(--red-ink); overflow-wrap: anywhere }

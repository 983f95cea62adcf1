.mark {
  position: absolute;
  left: 100%;
  display: flex;
  align-items: center;
  gap: 2px;
  color: var(--care);
  font-size: 0.75rem;
  translate: 0 -50%;
}

.mark::before { content: ""; width: 5px; border-top: 2px solid }

.planned::before { border-top-style: dotted }

/* Care that changed nothing is gray and struck through. */
.mark.idle { color: #8fa3a8 }
.idle::after { content: ""; position: absolute; right: -2px; width: 17px; border-top: 2px solid; rotate: -45deg }

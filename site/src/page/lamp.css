p {
  position: absolute;
  inset: 2cqw 0 auto;
  z-index: 2;
  width: fit-content;
  max-width: 96%;
  margin: 0 auto;
  padding: 0.25em 0.8em;
  border-radius: 1em;
  background: #17100ae6;
  color: #f6e9c8;
  font: 700 max(3.4cqw, 0.8rem) / 1.2 var(--font-heading);
  text-align: center;
}
.lit { background: #b3261e; color: #fff }
.lit::before { content: "● " / "" }

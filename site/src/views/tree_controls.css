.segmented { position: absolute; top: 1.2cqw; left: 1.2cqw }

.key {
  position: absolute;
  top: 1.2cqw;
  right: 1.6cqw;
  max-width: 22rem;
  width: 48%;
  margin: 0;
  color: #a9c6d9;
  font-size: 0.75rem;
  text-align: end;
  pointer-events: none;
}

.key span { display: block; color: #ff8d98 }

.rank {
  position: absolute;
  left: 2%;
  translate: 0 -30%;
  color: #a9c6d9;
  font-size: clamp(0.5625rem, 1.5cqw, 0.875rem);
}

@container (width < 30rem) {
  .segmented button { min-height: 0; height: 1.5rem; font-size: 0.75rem }
}

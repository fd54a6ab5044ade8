.call { min-height: 17vmin; margin-top: 1vmin; font-size: clamp(1rem, 2.8vmin, 2rem) }
.call p { color: var(--on-stage) }
.call .loud { color: var(--foreground); font-size: 1.6em; font-weight: 700; line-height: 1.25 }
.call .news { color: var(--follower); font-weight: 600 }
.call.changing .loud { color: var(--follower) }

/* On a phone, the news of a circle has to share the screen. */
@media (width < 27rem) or (height < 27rem) {
  .call:has(.news) .loud { font-size: 1.15em }
}

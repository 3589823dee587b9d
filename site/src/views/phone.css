.handset {
  --featured: none;
  /* The overlays are sized by this, as an app's are by points. */
  --point: min(100cqw / 390, 100cqh / 667);
  container-type: size;
  position: relative;
  aspect-ratio: var(--ratio);
  margin: 4px;
  overflow: hidden;
  border-radius: 12px;
  box-shadow: 0 0 0 4px var(--bezel);
  color: white;
  user-select: none;
  print-color-adjust: exact;
}
.handset.checked { --featured: var(--fail) }
.handset.checked.passing { --featured: var(--pass) }

.overlay {
  position: absolute;
  display: flex;
  align-items: center;
  gap: 0.5em;
  overflow: hidden;
  border-radius: 2px;
  background: rgb(20 12 12 / 0.42);
  font-size: calc(15 * var(--point));
  line-height: 1.2;
  white-space: nowrap;
  pointer-events: none;
}
.overlay.at-fault { outline: 2px dashed var(--fail); outline-offset: -1px }

.overlay-comments { align-items: start }
.chatter { display: grid; justify-items: start; padding-inline: 0.4em; animation: scroll 14s linear infinite }
.chatter span { margin-top: 0.45em; padding: 0.25em 0.6em; border-radius: 1em; background: rgb(0 0 0 / 0.35) }
.chatter b { color: #8fe0ff }
@keyframes scroll { to { translate: 0 -50% } }
@media (prefers-reduced-motion: reduce) { .chatter { animation: none } }

.overlay-price_card { flex-direction: column; align-items: stretch; gap: 0.3em; padding: 0.3em; background: rgb(255 255 255 / 0.78) }
.thumb { display: grid; flex: 1; place-items: center; min-height: 0; background: rgb(255 190 170 / 0.5); color: #d9482b; font-size: 2.4em }
.price { display: flex; justify-content: space-between; padding: 0.3em 0.5em; border-radius: 0.4em; background: #f23d4f }

.overlay-coupon { justify-content: center; background: rgb(242 61 79 / 0.8); text-align: center }
.overlay-coupon b { display: block; color: #ffe9a8; font-size: 1.35em }

.overlay-host_bar, .overlay-buttons { padding-inline: 0.6em }
.overlay-host_bar i { flex: none; width: 2em; height: 2em; border-radius: 50%; background: #f2b48c }
.overlay-buttons span { flex: 1; opacity: 0.75 }

button { min-width: 0; min-height: 0; padding: 0; border-radius: 1.5cqw; background: none; cursor: pointer }
button:focus-visible { outline: 2px solid #fff; outline-offset: -2px }

.grip { cursor: grab; touch-action: none }
.target { display: grid; place-items: center; touch-action: manipulation }

.target span {
  display: grid;
  place-items: center;
  width: max(4.2cqw, 20px);
  aspect-ratio: 1;
  border-radius: 50%;
  background: #fff4c2e6;
  box-shadow: 0 0 4px #123c4680;
  color: var(--ink);
  font-size: max(2.2cqw, 12px);
  transition: scale 0.15s;
  animation: appear 0.2s 0.35s backwards;
}

.hinted span { outline: 3px solid var(--gold); outline-offset: 3px }
.aimed span { scale: 1.2; background: var(--gold) }

@keyframes appear {
  from { opacity: 0 }
}

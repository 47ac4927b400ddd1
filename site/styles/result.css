.result {
  position: relative;
  z-index: 1;
  align-self: start;
  margin: 0 1.25rem 0.9rem;
  padding: 0.9rem 0.75rem;
  border: 1px solid #3a4560;
  border-radius: 18px;
  background: #10141f;
  text-align: center;
  animation: rise 0.4s 0.35s backwards;
}

.result h2 { margin: 0.25rem 0; font-size: 1.25rem }
.result p { margin: 0; color: #c2cbdc; line-height: 1.35 }
.result .finale { margin-top: 0.5rem; color: var(--gold); font-weight: 600 }
.result footer { display: flex; flex-wrap: wrap; justify-content: center; gap: 0.6rem; margin-top: 0.75rem }
.app .result button.put-away { position: absolute; top: 0.3rem; right: 0.3rem; background: none }
.result .stars svg { width: 2.5rem; height: 2.5rem }
.result .earned { animation: pop 0.35s 0.6s backwards }
.result .earned:nth-child(2) { animation-delay: 0.75s }
.result .earned:nth-child(3) { animation-delay: 0.9s }

@keyframes rise { from { opacity: 0; translate: 0 1rem } }

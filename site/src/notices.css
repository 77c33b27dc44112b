.notice {
  position: absolute;
  right: 16px;
  bottom: 16px;
  display: grid;
  gap: 8px;
  width: min(350px, 100% - 32px);
  max-height: calc(100% - 116px);  /* On a phone, this clears the clock and the calf's status. */
  padding: 16px 18px;
  overflow-y: auto;
  background: #0c2238e6;
  border: 1px solid var(--line);
  border-radius: 14px;
  box-shadow: 0 10px 40px #0008;
}

h2 { margin: 0 24px 0 0; font: 500 1.25rem/1.2 var(--font-heading); letter-spacing: 0; }
p { margin: 0; font-size: 0.88rem; line-height: 1.4; color: #c5d8e4; }
footer { display: flex; flex-wrap: wrap; gap: 8px; margin-top: 4px; }
.close { position: absolute; top: 8px; right: 8px; }

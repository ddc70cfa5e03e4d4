.playbill { gap: 4px; max-width: 100%; margin: 0; padding: 3px; border: 0; box-shadow: none; }

.playbill :global([role="tab"]) {
  flex: none;
  height: auto;
  margin: 0;
  padding: 0;
  border: 0;
  border-radius: 8px;
  background: var(--panel);
  box-shadow: none;
}

.playbill :global([role="tab"])::after { display: none; }
.playbill :global([role="tab"][aria-selected="true"]) { background: #a8283a; color: white; }

.ticket { position: relative; display: grid; place-content: center; justify-items: center; gap: 3px; min-width: 40px; height: 40px; font-weight: 700; line-height: 1.1; }
.purse { display: flex; gap: 2px; }
.name { padding: 0 10px; }

@media (max-width: 479px), (max-height: 519px) {
  .playbill { gap: 3px; padding: 3px 0; }
  .ticket { min-width: 31px; }
  .name { padding: 0 6px; font-size: 0.85rem; }
}

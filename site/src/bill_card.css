.total { padding-top: 0.6rem; border-top: 1px dashed var(--input); font-size: 1.25rem; font-weight: 650 }
button { width: 100% }

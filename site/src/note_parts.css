.kind { display: grid; place-items: center; flex: none; width: 2.4em; height: 2.4em; border-radius: 0.8em; color: color-mix(in srgb, var(--kind) 70%, var(--foreground)); background: color-mix(in srgb, var(--kind) 18%, var(--card)) }
.kind :global(svg) { width: 1.3em; height: 1.3em }
.kind-bring { --kind: #2a9d8f }
.kind-pickup { --kind: #3b8fd9 }
.kind-health { --kind: #e0607e }
.kind-reminder { --kind: #7c6fd6 }
.kind-good_news { --kind: #dba021 }
.reply { overflow-wrap: anywhere }

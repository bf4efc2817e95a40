.setting-tools { display: flex; flex-wrap: wrap; align-items: end; gap: 0.5rem 0.6rem }
.setting-tools label { flex: 1 1 7.5rem; min-width: 0; font-size: 0.82rem }
.row { --gap: 0.3rem }
strong { color: var(--foreground); overflow-wrap: anywhere }

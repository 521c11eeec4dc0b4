/* They stay in view while the map is scrolled, and never cover a field's form. */
.unsaved { position: sticky; top: 3.5rem; z-index: 3; display: grid; gap: 0.25rem; max-height: 25dvh; overflow: auto }
.unsaved:empty { display: none }
@media (width > 52rem) { .unsaved { margin-inline-end: 20.25rem } }

.alert { display: flex; align-items: center; justify-content: space-between; gap: 0.75rem }
p { margin: 0; overflow-wrap: anywhere }
button { flex: none }

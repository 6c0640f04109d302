progress { width: 100% }
.options { gap: .5rem 1.25rem; font-size: .875rem }
.options input { margin: 0 }
.options label { display: flex; align-self: center; gap: .5rem; align-items: center; font-weight: 400; white-space: nowrap }
.stops { display: grid; gap: .5rem; padding: 0; list-style: none }
@media (min-width: 60rem) { aside { position: sticky; top: 5rem } }
@media print { .options, progress { display: none } }

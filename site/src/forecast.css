/* So that a warning is still in sight from the foot of the form. */
@media (min-width: 60rem) { .forecast { position: sticky; inset-block-start: 4.5rem } }

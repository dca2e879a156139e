/* A long list scrolls by itself, so that the warnings below it stay in view. */
.choices { display: grid; gap: 1rem; max-height: 17rem; margin: -0.25rem; padding: 0.25rem; overflow-y: auto }
fieldset { display: grid; grid-template-columns: repeat(auto-fill, minmax(13rem, 1fr)); gap: 0.5rem 1rem; margin: 0 }

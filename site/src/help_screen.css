.welcome { display: grid; justify-items: center; gap: 1.25rem; padding-block: 1rem 0.5rem; text-align: center }
.welcome h1 { font-size: clamp(1.625rem, 5vw, 2.25rem) }
.welcome p { font-size: 1.0625rem }
.welcome input { width: min(26rem, 100%) }
.tiles { grid-template-columns: repeat(auto-fit, minmax(min(19rem, 100%), 22rem)); justify-content: center; margin-top: 2rem }
.length { color: var(--primary-text); font-weight: 550 }

/* A thermostat's dial, which runs from cold to warm. */
.dial { display: grid; width: 7rem; height: 7rem; padding: 0.4375rem; border-radius: 50%; background: conic-gradient(from 215deg, #3b8be0, #8fc1ee 130deg, #f6b35c 190deg, #ee7434 290deg, var(--accent) 290deg) }
.dial span { display: grid; place-items: center; border: 0.3125rem solid var(--background); border-radius: 50%; background: #17263a; color: white; font-size: 1.875rem; font-weight: 300 }

// Runs a script's tests.
import { withChromium } from "./chromium.mjs";

// Each test is given `open`, less its first parameter, and calls that for each tab that it needs.
export function runTests(tests, open) {
  return withChromium(async (openTab) => {
    for (const [title, test] of Object.entries(tests)) {
      await test((...options) => open(openTab, ...options)).catch((error) => {
        console.error(`failed: ${title}\n${error.message}`);
        process.exitCode = 1;
      });
    }
  });
}

// Gives whole numbers below a limit, which are the same on every run.
export function seeded(seed) {
  return (limit) => {
    seed = (Math.imul(seed, 1103515245) + 12345) >>> 0;
    return (seed >>> 16) % limit;
  };
}

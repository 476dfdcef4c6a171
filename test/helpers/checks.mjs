// A script reports each problem and goes on, and then fails at its end.
import { setTimeout as sleep } from "node:timers/promises";

export function report(problem) {
  console.error(problem);
  process.exitCode = 1;
}

export async function expectSoon(isTrue, problem) {
  for (let tries = 0; !(await isTrue()); tries++) {
    if (tries === 200) return report(problem);
    await sleep(100);
  }
}

// What the C tests share. The demo doesn't use it, so that a user can copy that as one file.
#ifndef HELPERS_H
#define HELPERS_H

#include "branchline.h"

#include <assert.h>

#define MS INT64_C(1000)
#define SECONDS (1000 * MS)
#define HOURS (3600 * SECONDS)
#define WORKING_DAY (10 * HOURS)

enum { OUTAGES_A_DAY = 100 };

static inline branchline_Simulation start(const branchline_Scenario *scenario) {
  branchline_SimulationOrProblem made = branchline_Simulation_new(scenario);
  assert(made.kind == branchline_SimulationOrProblem_ok);
  return made.ok;
}

// Outages of 30 s, spread evenly over the working day. There's nothing to free.
static inline branchline_OutageList a_days_outages(void) {
  static branchline_Outage outages[OUTAGES_A_DAY];
  for (int i = 0; i < OUTAGES_A_DAY; i++) {
    outages[i] = (branchline_Outage){
      .start = WORKING_DAY * i / OUTAGES_A_DAY, .duration = 30 * SECONDS,
    };
  }
  return (branchline_OutageList){.data = outages, .size = OUTAGES_A_DAY};
}

#endif

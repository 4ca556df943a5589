# Ride Dispatch Policy Trials

An HTTP dispatch service that alternates between nearest-driver and batched matching by zone and
time, so that economists can compare the two fairly.

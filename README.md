# Classroom Sampling Broker

A TCP broker that streams one made-up population to a class, where each student's subscription is a different sampling method.

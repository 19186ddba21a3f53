# Product photo crop approval

An HTTP service that works out crops for product photos, and serves those that an art director has released.

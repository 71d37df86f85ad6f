1. The disk takes only 1,000 bytes at a time
   before:  1 reading saved in a ring of 4
   fault:   saved #2
            saved #3
   restart: recovered 3 whole readings out of #1 to #3
            the last whole reading is #3, of 2027-01-01T00:30:00Z
            writing resumes at #4
   after:   saved #4
   ok

2. The power fails 30 bytes into a write
   before:  2 readings saved in a ring of 4
   fault:   #3 was NOT saved: pwrite: the power is off
   restart: recovered 2 whole readings out of #1 to #3
            lost #3: torn by a cut write or damaged since
            the last whole reading is #2, of 2027-01-01T00:20:00Z
            writing resumes at #4
   after:   saved #4
   ok

3. The power fails halfway over an old reading
   before:  5 readings saved in a ring of 4
   fault:   #6 was NOT saved: pwrite: the power is off
   restart: recovered 3 whole readings out of #3 to #6
            the ring has replaced #1 to #2
            lost #6: torn by a cut write or damaged since
            the last whole reading is #5, of 2027-01-01T00:50:00Z
            writing resumes at #7
   after:   saved #7
   ok

4. The power fails just before the checksum
   before:  4 readings saved in a ring of 4
   fault:   #5 was NOT saved: pwrite: the power is off
   restart: recovered 3 whole readings out of #2 to #5
            the ring has replaced #1
            lost #5: torn by a cut write or damaged since
            the last whole reading is #4, of 2027-01-01T00:40:00Z
            writing resumes at #6
   after:   saved #6
   ok

5. The power fails between the write and the sync
   before:  2 readings saved in a ring of 4
   fault:   #3 was NOT saved: fdatasync: the power is off
   restart: recovered 3 whole readings out of #1 to #3
            the last whole reading is #3, of 2027-01-01T00:30:00Z
            writing resumes at #4
   after:   saved #4
   ok

6. A sync fails
   before:  2 readings saved in a ring of 4
   fault:   #3 was NOT saved: fdatasync: Input/output error
   restart: recovered 2 whole readings out of #1 to #2
            the last whole reading is #2, of 2027-01-01T00:20:00Z
            writing resumes at #3
   after:   saved #3
   ok

7. The disk drops a write, and lies that it's synced
   before:  5 readings saved in a ring of 4
   fault:   saved #6
            saved #7
   restart: recovered 3 whole readings out of #4 to #7
            the ring has replaced #1 to #3
            lost #6: stale (the slot still holds an older lap's record)
            the last whole reading is #7, of 2027-01-01T01:10:00Z
            writing resumes at #8
   after:   saved #8
   ok

8. The power fails as a rebuild writes its new file
   before:  5 readings saved in a ring of 4
   fault:   NOT rebuilt with 8 slots: pwrite: the power is off
   restart: the journal has 4 slots
            recovered 4 whole readings out of #2 to #5
            the ring has replaced #1
            the last whole reading is #5, of 2027-01-01T00:50:00Z
            writing resumes at #6
   after:   rebuilt with 8 slots
   ok

9. The power fails just before a rebuild swaps the files
   before:  5 readings saved in a ring of 4
   fault:   NOT rebuilt with 8 slots: rename: the power is off
   restart: the journal has 4 slots
            recovered 4 whole readings out of #2 to #5
            the ring has replaced #1
            the last whole reading is #5, of 2027-01-01T00:50:00Z
            writing resumes at #6
   after:   rebuilt with 8 slots
   ok

10. The power fails just after a rebuild swaps the files
   before:  5 readings saved in a ring of 4
   fault:   NOT rebuilt with 8 slots: fsync: the power is off
   restart: the journal has 8 slots
            recovered 4 whole readings out of #2 to #5
            the ring has replaced #1
            the last whole reading is #5, of 2027-01-01T00:50:00Z
            writing resumes at #6
   after:   rebuilt with 8 slots
   ok

10 of 10 drills ended as they should

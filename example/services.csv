aircraft,time
RW-02,2027-01-05T12:00:00Z

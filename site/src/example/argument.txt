From: Priya Raman <priya@example.com>
To: Maren Holt <maren@example.org>
Date: Fri, 6 Mar 2026 16:42:10 +0530
Subject: Re: [PATCH] mm/zcache: drop the lock from the lookup path
Message-ID: <11@example.com>

Adding Maren, since this is her tree and we have gone round in circles
for four days.

On Fri, Mar 06, 2026 at 09:05:33AM +0100, Tomas Lindqvist wrote:
> > On Thu, Mar 5, 2026 at 4:20 PM Ngozi Okafor <
> > ngozi@example.org> wrote:
> > > > On Wed, 2026-03-04 at 18:31 +0100, Ngozi Okafor wrote:
> > > > > On 4 Mar 2026, at 11:12, Priya Raman <priya@example.com> wrote:
> > > > > > On Tue, Mar 03, 2026 at 05:47:02PM +0100, Tomas Lindqvist wrote:
> > > > > > > On Tue, 2026-03-03 at 14:02 +0100, Ngozi Okafor wrote:
> > > > > > > > On Tue, Mar 03, 2026 at 10:26:51AM +0100, Tomas Lindqvist wrote:
> > > > > > > > > On Mon, 2026-03-02 at 21:14 +0100, Ngozi Okafor wrote:
> > > > > > > > > > The lookup path takes cache->lock just to walk one bucket. On
> > > > > > a
> > > > > > > > > > 192-core machine that lock is 31% of all cycles, so this
> > > > > > patch
> > > > > > > > > > drops it and walks the bucket under RCU.
> > > > > > > > >
> > > > > > > > > Which workload is that? I have never seen this lock in a
> > > > > > > > > profile.
> > > > > > > >
> > > > > > > > A database restoring a snapshot. It faults in 400 GB as
> > > > > > > > fast as it can.
> > > > > > > >
> > > > > > > > > > [...]
> > > > > > > > > > @@ -212,7 +212,7 @@ struct zentry *zcache_lookup(struct zcache *cache, u64 key)
> > > > > > > > > > -	spin_lock(&cache->lock);
> > > > > > > > > > +	rcu_read_lock();
> > > > > > > > > >  	entry = bucket_find(cache, key);
> > > > > > > > > > -	spin_unlock(&cache->lock);
> > > > > > > > > > +	rcu_read_unlock();
> > > > > > > > > >  	return entry;
> > > > > > > > >
> > > > > > > > > Nothing keeps the entry alive once you leave the read
> > > > > > section.
> > > > > > > > > Eviction can free it before the caller has taken its
> > > > > > reference.
> > > > > > > >
> > > > > > > > Entries are freed with kfree_rcu(), so the memory can't go
> > > > > > away
> > > > > > > > under a reader.
> > > > > > >
> > > > > > > The entry's memory stays, but its page doesn't:
> > > > > > >
> > > > > > >   CPU 0                     CPU 1
> > > > > > >   zcache_lookup()
> > > > > > >                             zcache_evict()
> > > > > > >                               __free_page(entry->page)
> > > > > > >   decompress(entry->page)
> > > > > >
> > > > > > This isn't theory. We ran the patch on forty hosts
> > > > > > overnight, and two of them hit it:
> > > > > >
> > > > > > [ 8113.402117] BUG: KASAN: use-after-free in zcache_load+0x1c4/0x2f0
> > > > > > [ 8113.402121] Read of size 4096 by task postgres/77012
> > > > >
> > > > > Fair enough, that's a real bug. I can take the reference
> > > > > before leaving the read section:
> > > > >
> > > > > +	if (entry && !refcount_inc_not_zero(&entry->refs))
> > > > > +		entry = NULL;
> > > >
> > > > That puts an atomic back on the hot path. Haven't you just traded
> one
> > > > bouncing cache line for another?
> > > >
> > > > Cheers,
> > > > Wei
> > >
> > > The count is per entry, so nobody shares the line. The restore
> > > takes 41 seconds with it, 40 without it, and 96 with the lock.
> > >
> > > -- 
> > > Ngozi Okafor
> > > Memory management, Example Labs
> >
> > Those numbers are from one socket. I'd want to see four before
> > believing them.
>
> I care less about the numbers than about the next person who touches
> eviction. The lock was obviously correct, and this isn't.

The fixed version has run clean on the same forty hosts since Wednesday.
I'd take it.

> > > > > > > > > > It has survived two days of xfstests. I'd like to get
> > > > > > > > > > it into the next merge window.
> > > > > > > > >
> > > > > > > > > Not for this window. It needs a full cycle in linux-next.

Maren, that part is your call.

-- 
Priya Raman | Fleet kernel team
